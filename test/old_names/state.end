
1916017147 13164 25 2 4696
