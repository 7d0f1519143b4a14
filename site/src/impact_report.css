.impact { min-width: 0 }
.impact details { margin: 0 }
.impact details:last-child { border: 0 }
.impact .status { white-space: normal }
.impact ul { display: grid; gap: .3rem; margin: 0; padding: 0 0 .5rem; list-style: none; font-size: .85rem }
.impact li { display: flex; flex-wrap: wrap; justify-content: space-between; gap: 0 1rem; margin: 0 }
