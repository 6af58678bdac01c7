base        | London
minimum gap | 4 | calendar days
days off    | unpaid

cast | 1 | Mara
cast | 2 | Tomas
cast | 3 | Ines | Lisbon
cast | 4 | Porter

keep        | 1
unavailable | 2 | 2027-03-10..2027-03-12 | wedding
