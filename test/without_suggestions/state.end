
2747773439 30404 44 2 5233
