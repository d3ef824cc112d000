// The club's lump of clay, who frets until everything is safe.
import ../../share/supply { Status }

pub view Mascot(mood: Status) {
  <svg class="mascot" viewBox="0 0 120 112" aria-hidden="true" stroke-linecap="round">
    <ellipse cx="60" cy="105" rx="44" ry="6" fill="#0002"/>
    <g fill="none" stroke="#c2592f" stroke-width="11">
      match mood {
        :short => <path d="M28 70Q10 76 11 92M92 70Q110 76 109 92"/>
        :covered => <path d="M28 70Q10 76 11 92M92 66Q118 52 98 30"/>
        :safe => <path d="M28 66Q10 58 8 38M92 66Q110 58 112 38"/>
      }
    </g>
    <path d="M24 98C16 70 22 12 60 10S104 68 96 98C94 107 26 107 24 98Z" fill="#dd7344"/>
    <path d="M33 86q3 9 13 10M38 85q2 5 8 6" fill="none" stroke="#c2592f" stroke-width="2"/>
    <circle cx="48" cy="46" r="10" fill="white"/>
    <circle cx="72" cy="45" r="11" fill="white"/>
    <circle cx="50" cy="47" r="4" fill="#33190f"/>
    <circle cx="71" cy="46" r="4" fill="#33190f"/>
    <g fill="none" stroke="#33190f" stroke-width="3.5">
      match mood {
        :short => <path d="M49 76Q60 64 71 76M39 33L52 28M68 27L82 32"/>
        :covered => <path d="M48 73q6-5 12-1t12-2M40 31H53M66 28q8-6 16 0"/>
        :safe => <path d="M46 66Q60 88 75 65Z" fill="#33190f" stroke-linejoin="round"/>
      }
    </g>
  </svg>
}
