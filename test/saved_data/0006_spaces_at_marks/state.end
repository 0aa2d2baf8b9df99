
3703476940 27868 123 2 4931
