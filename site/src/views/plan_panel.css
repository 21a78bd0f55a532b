.row { --gap: 4px; margin-left: auto }
