# Notice to All Epiphytes

A terminal game about the plants on one Amazon tree, and the Saharan dust that feeds them.
