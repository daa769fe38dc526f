Published: 1976-12-30
School Board to Weigh Closing
The school board will meet Wednesday, Jan. 5, to hear parents on the plan to
close the Hill Street school in June.

Published: 1977-01-06
Parents Pack Board Meeting
More than 300 parents filled the gym last night. The board put off its vote
until the 19th of this month.

Published: 1977-01-06
Bridge Turns Fifty
The iron bridge at Miller's ford was opened on January 8, 1927. The historical
society plans a walk across it this weekend.

Published: 1977-01-13
Cold Snap Bursts Water Main
Main Street was a sheet of ice on Sunday after the coldest night in years. The
main was last repaired about two months ago.
