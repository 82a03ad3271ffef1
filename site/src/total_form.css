.total-form { overflow-wrap: anywhere }
.total-form > p { gap: 0.5rem }
