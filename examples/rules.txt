base        | London
minimum gap | 4 | calendar days
days off    | unpaid

cast | 1 | Mara
cast | 2 | Tomas
cast | 3 | Ines | Lisbon
cast | 4 | Porter

keep        | 1
unavailable | 2 | 2027-03-10..2027-03-12 | wedding

rate       | 1 | 1000 | 4000
rate       | 2 | 450  | 1800
rate       | 3 | 600
rate       | 4 | 200
hold pay   | 50
travel pay | 75
per diem   | Lisbon | 65.50
fare       | London | Lisbon | 220
