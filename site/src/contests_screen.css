.contest-card { position: relative; display: grid; align-content: start; gap: .5rem }
h3 { font-size: 1.3rem }
