# Household Auto Premium

A library that assigns a household's drivers to its cars, and builds each coverage's premium through an insurer's ordered factor tables. The library is in premium/, and the command is in src/.
