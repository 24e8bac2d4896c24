module digester

go 1.22
