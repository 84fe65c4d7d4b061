day 2027-03-02
db 0 500
db 1 20
books 1 900
books 3 300
books 4-5 2000  # each of them
