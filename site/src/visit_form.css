.when { display: grid; grid-template-columns: repeat(auto-fit, minmax(9rem, 1fr)); gap: 1rem }
.choice { display: flex; flex: 1; flex-wrap: wrap; justify-content: space-between; gap: 0.25rem 1rem }
