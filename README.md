# Courtside Scorer's Practice
A drill for basketball statisticians, in the terminal.

    stet build -o courtside
    ./courtside
