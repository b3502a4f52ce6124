
144518660 10402 20 2 5357
