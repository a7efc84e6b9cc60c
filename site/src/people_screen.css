.list > li { flex-wrap: wrap; align-items: center; gap: 0.6rem }
.cast-picker { width: 12rem }
