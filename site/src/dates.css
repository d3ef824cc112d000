.month-and-day { white-space: nowrap }
