Published: 1926-12-30
Grange to Give Winter Dance
The Alder Creek Grange will open its hall next Tuesday for the first dance of
the new year. Music will be by the Pruitt brothers, and an oyster supper is
promised at midnight. Tickets go on sale to-morrow at Haskell's store.

Published: 1926-12-30
New Bridge Nearly Ready
The iron bridge at Miller's ford, begun last June, will be opened on the 8th of
next month if the weather holds. It replaces the covered bridge that was built
in 1871.

Published: 1927-01-06
Dance Draws Two Hundred
The Grange dance was held Tuesday evening, and the floor was crowded until two.
The oysters gave out early.

The proceeds will go toward a new stove, to be bought next month.

Published: 1927-01-06
Fire at the Woolen Mill
Fire broke out yesterday in the picker room of the woolen mill, and was checked
only by a line of buckets from the race. The mill was inspected on the third of
last month. Mr. Abbott expects to have the looms running next Saturday.

Published: 1927-01-06
Seed Catalogues Here
They are free for the asking at the post office.

Published: 1927-01-13
Bridge Opened With Band and Speeches
Some four hundred people stood in the snow last Saturday to see the first wagon
cross the new bridge. The ice that went out last week did the piers no harm.

Published: 1927-02-03
Mill Fire Laid to Hot Bearing
The insurance men have settled on the cause of the fire of the fifth of last
month. The mill has been back at work since mid-January.
