.buttons { display: flex; flex-wrap: wrap; gap: 0.3rem }
button { flex: 1 1 auto; padding-inline: 0.4rem }
