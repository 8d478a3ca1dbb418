input { width: 4.5rem; text-align: end }
