// Promises that were still at risk when their day had passed.
