A {front element 12} faces a {stop 20} and a {rear element 14}.
Elements 12-14 are 12 mm across, as FIG. 12 shows.
The stop 20 is round.
