module stoppack

go 1.23
