module negotiator

go 1.24
