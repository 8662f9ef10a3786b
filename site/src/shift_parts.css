.shifts-on-day { margin: 0 }
