.prompt { display: flex; flex-wrap: wrap; align-items: center; gap: 1rem 2rem }
hgroup { flex: 1 1 20rem }
h2 { font-size: 1.4rem }
@media print { .prompt { display: none } }
