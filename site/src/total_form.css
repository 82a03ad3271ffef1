.total-form > p { gap: 0.5rem }
