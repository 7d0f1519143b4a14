.writing { display: grid; gap: 1.5rem; align-items: start }
.conditions { display: grid; grid-template-columns: repeat(auto-fit, minmax(10rem, 1fr)); gap: 1rem }

@media (width >= 56rem) {
  .writing { grid-template-columns: minmax(0, 4fr) minmax(0, 3fr) }
}
