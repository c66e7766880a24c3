.tournament { max-width: none; overflow-wrap: anywhere }
