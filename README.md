# lineup

A Stet package that lines up overlapping recordings which started at unknown moments.
