# Road resurfacing quantities

A library for C programs. It fits a smooth new surface over a surveyed road, and itemizes the grinding, asphalt layers and truckloads for each stretch.
