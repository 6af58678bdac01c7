day   | 2027-03-01
scene | 1  | 2 3/8      | 1, 2 | INT. KITCHEN - DAY
scene | 2  | 7/8        | 1, 4 | INT. LOBBY - DAY
day
scene | 7  | 1 3/8 of 3 | 1, 2 | INT. COURT - DAY
day
scene | 7  | 1 5/8 of 3 | 1    | INT. COURT - DAY
day
scene | 9  | 3 1/8      | 1, 4 | EXT. STATION - NIGHT
move  |    | Lisbon
off
off
day   | 2027-03-08
scene | 12 | 4          | 1, 3 | EXT. HARBOR - DAY
day
scene | 14 | 2 4/8      | 2, 3 | INT. CAFE - DAY
