# Step-Free Way Across Town

A UDP server that gives wheelchair routes. So far it only reports on elevators.
