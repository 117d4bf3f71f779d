module sourcing

go 1.24
