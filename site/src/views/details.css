section { grid-column: 1 / -1 }
header { justify-content: space-between }
