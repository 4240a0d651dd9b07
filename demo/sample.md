For Ann, who waited.

# The Harbour

The ferry was late, and Mara found that un*believ*able.^[It had been late
every day since 1987.] <!-- Check the date with the harbour master. -->

She opened [the timetable](https://example.com/ferries) once more.

# The Crossing

## Morning

“Two fares,” said the <i>purser</i>. “That’s 2 \* £4.”
