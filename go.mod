module statemap

go 1.23
