<svg xmlns="http://www.w3.org/2000/svg" viewBox="-2 -2 44 44"><path fill="#b9822f" d="M20 0Q32 1 33 17Q33 29 40 34V36H24Q20 43 16 36H0V34Q7 29 7 17Q8 1 20 0Z"/></svg>
