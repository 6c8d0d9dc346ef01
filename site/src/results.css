.most { font-weight: 700 }
