code,feature,value
3151,Task,Runs the engine room
3151,Where,Large riverboats
3151,Needs,An officer's license
3152,Task,Commands or steers
3152,Where,Large riverboats
3152,Needs,An officer's license
5111,Task,Cooks and serves passengers
5111,Where,Large riverboats
5111,Earns,Wages
5113,Task,Takes visitors out
5113,Where,Rivers and lakes
5113,Earns,Fees from visitors
521,Where,Markets and streets
521,Earns,Sales
5211,Task,Sells what others produce
5212,Task,Cooks food to sell
61,Earns,Sales
61,Where,Farmland
6111,Task,Grows yearly crops
6112,Task,Tends planted trees
6121,Task,Raises animals
62,Earns,Sales
6210,Task,Harvests wild trees
6210,Where,Forest
622,Task,Catches wild fish
6221,Task,Breeds and feeds fish
6221,Where,Ponds and cages
6222,Where,Rivers and lakes
6222,Trips,A day to a week
6223,Where,Open sea
6223,Trips,Weeks
63,Earns,Food for the household
6310,Task,Grows yearly crops
6310,Where,Farmland
6320,Task,Raises animals
6320,Where,Farmland
6340,Task,"Catches wild fish, hunts or gathers"
6340,Where,Rivers and lakes
6340,Trips,A day
7115,Task,Builds and caulks hulls
7115,Where,Boatyards
7233,Task,Repairs engines
7233,Where,Boatyards
7318,Task,Knots and weaves by hand
7318,Where,Home or workshop
7511,Task,Preserves fish
7511,Where,Home or workshop
7513,Task,Grates and toasts cassava
7513,Where,Flour house
8351,Task,Handles lines and cleans
8351,Where,Large riverboats
8351,Power,Engine
8351,Earns,Wages
8352,Task,Carries people or goods
8352,Where,Small open boats
8352,Power,Engine
8352,Earns,Fares
921,Earns,Wages
9211,Task,Weeds and picks as told
9211,Where,Farmland
9216,Task,Hauls nets and guts fish as told
9216,Where,Rivers and lakes
9331,Task,Carries people or goods
9331,Where,Small open boats
9331,Power,Paddle or pole
9331,Earns,Fares
9333,Task,Loads and unloads
9333,Where,Docks
9333,Earns,Wages
