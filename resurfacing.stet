// Fits a smooth new surface over a surveyed road, and itemizes the work for each stretch.
