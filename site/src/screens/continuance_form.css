form { max-width: 42rem }
input { width: 4.5rem; text-align: end }
