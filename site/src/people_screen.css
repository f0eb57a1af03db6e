.standing-order { flex-basis: 100% }
