# time (us), event, line or mask level
100, mask
102, raise, UART_RX
103.5, raise, MOTOR_PWM
110, unmask
110.25, enter, MOTOR_PWM
114, exit, MOTOR_PWM
114.25, enter, UART_RX
116, mask, 2
117, raise, SYSTICK
118, raise, MOTOR_PWM
118.25, enter, MOTOR_PWM
121, exit, MOTOR_PWM
123, unmask
123.25, enter, SYSTICK
125, exit, SYSTICK
130, exit, UART_RX
140, mask
141, unmask
