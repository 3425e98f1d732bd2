module unplug

go 1.22
