.actions { display: grid; grid-template-columns: 1fr 1fr; gap: 0.5rem }
.actions button { min-height: 2.4rem }
.extras { display: flex; flex-wrap: wrap; justify-content: space-between }
