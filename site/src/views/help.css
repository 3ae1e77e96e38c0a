.heading { display: flex; align-items: center; justify-content: space-between }
h2 { margin: 0; font-size: 1.6rem }
.help { width: 54rem; max-width: calc(100vw - 2rem) }
.halves { display: grid; grid-template-columns: repeat(auto-fit, minmax(min(18rem, 100%), 1fr)); gap: 1rem 2.5rem }
li { margin-block: 0.4rem }
