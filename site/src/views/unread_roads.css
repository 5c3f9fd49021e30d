.unread-road { display: flex; flex-wrap: wrap; gap: 0.6rem 1.5rem; align-items: center; margin-bottom: 1rem }
.unread-road p { flex: 1 1 24rem; margin: 0 }
