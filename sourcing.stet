// Decides which warehouses and stores should fill each line of an order.
