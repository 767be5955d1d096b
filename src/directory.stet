// What's known about people from their accounts, which only managers are shown.
