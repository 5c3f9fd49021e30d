.fields { display: grid; grid-template-columns: repeat(auto-fill, minmax(7.4rem, 1fr)); gap: 0.7rem 0.6rem }
.fields label { gap: 0.2rem; margin: 0 }
.fields input { width: 100%; min-width: 0 }
.fields small { font-size: 0.78rem }
