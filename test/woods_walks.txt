11686	j194 -t94-> j43 -t27-> j49 -t149-> j34 -t137-> j2 -t309-> j185 -t234-> j95 -t170-> j32 -t72-> j69 -t142-> j99 -t255-> j138 -t185-> j16 -t70-> j166 -t263-> j171 -t189-> j66 -t133-> j30 -t59-> j57 -t289-> j146 -t275-> j212 -t267-> j149 -t187-> j44 -t210-> j158 -t111-> j25 -t216-> j121 -t67-> j82 -t104-> j199 -t129-> j14 -t190-> j52 -t226-> j194
11621	j194 -t15-> j183 -t153-> j27 -t241-> j192 -t307-> j121 -t130-> j83 -t206-> j207 -t221-> j164 -t8-> j156 -t251-> j86 -t155-> j60 -t88-> j127 -t273-> j134 -t31-> j109 -t109-> j201 -t19-> j81 -t45-> j146 -t275-> j212 -t123-> j30 -t133-> j66 -t254-> j166 -t70-> j16 -t280-> j197 -t69-> j138 -t255-> j99 -t290-> j215 -t55-> j14 -t190-> j52 -t226-> j194
10739	j194 -t15-> j183 -t153-> j27 -t298-> j199 -t104-> j82 -t67-> j121 -t130-> j83 -t42-> j201 -t19-> j81 -t45-> j146 -t275-> j212 -t144-> j57 -t59-> j30 -t133-> j66 -t189-> j171 -t263-> j166 -t70-> j16 -t185-> j138 -t69-> j197 -t51-> j149 -t187-> j44 -t210-> j158 -t82-> j99 -t290-> j215 -t55-> j14 -t276-> j2 -t91-> j49 -t27-> j43 -t94-> j194
11469	j194 -t15-> j183 -t153-> j27 -t298-> j199 -t104-> j82 -t67-> j121 -t130-> j83 -t42-> j201 -t19-> j81 -t45-> j146 -t275-> j212 -t144-> j57 -t59-> j30 -t133-> j66 -t189-> j171 -t84-> j70 -t86-> j21 -t73-> j102 -t115-> j12 -t57-> j16 -t185-> j138 -t255-> j99 -t142-> j69 -t287-> j215 -t55-> j14 -t190-> j52 -t226-> j194
11279	j194 -t15-> j183 -t153-> j27 -t298-> j199 -t104-> j82 -t67-> j121 -t216-> j25 -t111-> j158 -t210-> j44 -t187-> j149 -t299-> j99 -t255-> j138 -t185-> j16 -t57-> j12 -t115-> j102 -t157-> j155 -t58-> j53 -t253-> j95 -t170-> j32 -t72-> j69 -t287-> j215 -t55-> j14 -t276-> j2 -t91-> j49 -t27-> j43 -t94-> j194
11227	j194 -t15-> j183 -t153-> j27 -t241-> j192 -t74-> j207 -t221-> j164 -t146-> j127 -t273-> j134 -t31-> j109 -t310-> j216 -t174-> j77 -t76-> j98 -t294-> j36 -t169-> j163 -t225-> j10 -t197-> j171 -t263-> j166 -t70-> j16 -t185-> j138 -t255-> j99 -t142-> j69 -t287-> j215 -t55-> j14 -t190-> j52 -t226-> j194
10708	j194 -t15-> j183 -t153-> j27 -t241-> j192 -t307-> j121 -t130-> j83 -t42-> j201 -t19-> j81 -t204-> j96 -t34-> j64 -t25-> j117 -t335-> j66 -t189-> j171 -t263-> j166 -t70-> j16 -t185-> j138 -t69-> j197 -t51-> j149 -t299-> j99 -t290-> j215 -t55-> j14 -t276-> j2 -t137-> j34 -t149-> j49 -t27-> j43 -t94-> j194
11715	j194 -t94-> j43 -t27-> j49 -t91-> j2 -t137-> j34 -t305-> j185 -t234-> j95 -t253-> j53 -t1-> j114 -t306-> j155 -t157-> j102 -t115-> j12 -t57-> j16 -t70-> j166 -t263-> j171 -t189-> j66 -t133-> j30 -t112-> j197 -t51-> j149 -t187-> j44 -t210-> j158 -t82-> j99 -t142-> j69 -t287-> j215 -t55-> j14 -t190-> j52 -t226-> j194
11950	j194 -t15-> j183 -t153-> j27 -t241-> j192 -t74-> j207 -t206-> j83 -t42-> j201 -t19-> j81 -t204-> j96 -t34-> j64 -t196-> j57 -t144-> j212 -t267-> j149 -t51-> j197 -t280-> j16 -t57-> j12 -t125-> j155 -t306-> j114 -t1-> j53 -t253-> j95 -t234-> j185 -t305-> j34 -t137-> j2 -t276-> j14 -t190-> j52 -t226-> j194
10649	j194 -t15-> j183 -t48-> j159 -t240-> j78 -t162-> j94 -t188-> j40 -t319-> j112 -t87-> j208 -t37-> j180 -t78-> j31 -t164-> j22 -t209-> j46 -t296-> j120 -t126-> j59 -t167-> j177 -t236-> j24 -t302-> j218 -t230-> j115 -t322-> j18 -t102-> j48 -t262-> j80 -t211-> j68 -t141-> j195 -t257-> j55 -t213-> j142 -t320-> j43 -t94-> j194
