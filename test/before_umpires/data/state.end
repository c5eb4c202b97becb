
1898456484 11144 25 2 4871
