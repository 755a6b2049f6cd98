# unseen

A Stet package that estimates how many kinds remain undiscovered, and what further sampling would find.
