# Snow Pit Field Sheet

A full-screen terminal form for describing a wall of snow.
