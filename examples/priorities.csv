# line, priority, budget (us)
MOTOR_PWM, 3, 4
SYSTICK, 2, 20
UART_RX, 1, 30
