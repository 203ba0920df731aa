expect [1, 10, 11, 24].map(date) == ["March 1784", "December 1784", "January 1785", "February 1786"]
