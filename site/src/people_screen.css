.list > li { flex-wrap: wrap }
.cast-picker { width: 12rem }
