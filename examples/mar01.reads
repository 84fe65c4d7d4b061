day 2027-03-01
db 0 500
db 1 20
books 1 900
books 3 300
