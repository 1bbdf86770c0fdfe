.quantity { white-space: nowrap }
