Published: 2002-01-03
Library Wing Opens Monday
The children's wing will open Monday at ten. Ground was broken a year ago last
October.

Published: 2002-01-10
Children Take Over New Wing
Three days ago the shelves were full. By yesterday, 600 books had gone home.
