# Wheels for the Tower Clock

A slow workshop game, as an HTTP service. Restorers compete for salvaged wheels, and combine them to
drive dials for the hours, the moon and the seasons.
