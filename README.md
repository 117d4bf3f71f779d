# Order Sourcing Planner

A library, called from Go, that decides which warehouses and stores should fill each line of an order.
