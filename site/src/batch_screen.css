.pickup { align-items: end; max-width: 44rem; margin-block: 1.5rem }
.pickup > div { flex: 1 1 18rem }
.pickup > button { align-self: end }
