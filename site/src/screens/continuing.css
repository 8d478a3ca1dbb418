.sessions label { flex: 1 }
.sessions small { display: block }
